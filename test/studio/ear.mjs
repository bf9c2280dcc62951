// Works out from a recording's samples alone which bells were rung, and when. Times are in
// milliseconds.

// C5 to G6, from a table of concert pitch and not from the page's code.
export const bellHertz = [
  523.25, 587.33, 659.26, 698.46, 783.99, 880, 987.77, 1046.5, 1174.66, 1318.51, 1396.91, 1567.98,
];

function between({ ears: [left, right], samplesPerMs }, from, to) {
  if (from < 0 || to * samplesPerMs > left.length) throw new Error(`${to} ms wasn't recorded.`);
  const start = from * samplesPerMs;
  return left.slice(start, to * samplesPerMs).map((sample, at) => (sample + right[start + at]) / 2);
}

export function peak(samples) {
  return samples.reduce((most, sample) => Math.max(most, Math.abs(sample)), 0);
}

export function loudness(recording, from, to) {
  return peak(between(recording, from, to));
}

// Returns a function that gives the amplitude of one frequency in `size` samples. Its Hann window
// keeps the neighboring pitches out.
function tuningFork(hertz, size, samplesPerMs) {
  const wave = shape => Float64Array.from({ length: size }, (_, at) => {
    const weight = (2 - 2 * Math.cos((2 * Math.PI * at) / size)) / size;
    return weight * shape((2 * Math.PI * hertz * at) / (1000 * samplesPerMs));
  });
  const [cosines, sines] = [wave(Math.cos), wave(Math.sin)];
  return samples => {
    let [real, imaginary] = [0, 0];
    for (let at = 0; at < size; at++) {
      real += samples[at] * cosines[at];
      imaginary += samples[at] * sines[at];
    }
    return Math.hypot(real, imaginary);
  };
}

export function strength(recording, hertz, from, to) {
  const samples = between(recording, from, to);
  return tuningFork(hertz, samples.length, recording.samplesPerMs)(samples);
}

// A bell is struck at the moment where its pitch gains the most, from just before to just after.
export function strikes(recording) {
  const [span, step, leastGain] = [64, 4, 0.06];
  const { ears, samplesPerMs } = recording;
  const length = ears[0].length / samplesPerMs;
  const samples = new Float32Array((span + length) * samplesPerMs);
  samples.set(between(recording, 0, length), span * samplesPerMs);

  const found = bellHertz.flatMap((hertz, bell) => {
    const fork = tuningFork(hertz, span * samplesPerMs, samplesPerMs);
    const levels = Array.from({ length: length / step }, (_, at) =>
      fork(samples.subarray(at * step * samplesPerMs)),
    );
    const reach = span / step;
    const gains = levels.slice(reach).map((after, at) => after - levels[at]);
    return gains.flatMap((gain, at) => {
      const nearby = gains.slice(Math.max(0, at - 2 * reach), at + 2 * reach);
      return gain > leastGain && gain === Math.max(...nearby) ? [{ bell, time: at * step }] : [];
    });
  });

  // A handbell's main overtone is a twelfth up, so the lowest bell has a little of the highest.
  const isOvertone = ({ bell, time }) =>
    found.some(lower => lower.bell === bell - 11 && Math.abs(lower.time - time) < span);
  return found.filter(strike => !isOvertone(strike)).sort((a, b) => a.time - b.time);
}
