import ../address
import ../rules/levels { Level }
import ../saved
import ./stars { StarRow }

pub view LevelList() {
  <ol class="levels">
    for level in Level.all {
      <li>
        <button
          class.suggested={level == saved.results.suggested_level()}
          on.click={address.go_to_new_tune(level)}
        >
          <span class="numeral">"{Int(level) + 1}"</span>
          <strong>{level.title}</strong>
          <StarRow stars={saved.results.best(level)}/>
          <small class="muted">{levels.summary(level)}</small>
        </button>
      </li>
    }
  </ol>
}
