<!doctype html>
<html lang="en">
<head>
  <meta charset="utf-8">
  <meta name="viewport" content="width=device-width, initial-scale=1">
  <meta name="description" content="A handbell choir is one ringer short. Hear the pattern in a new tune, and ring where your note belongs.">
  <meta name="theme-color" content="#120f22">
  <link rel="icon" href="/bell.svg">
  <title>The Missing Handbell</title>
  %SCRIPTS%
  %STYLES%
</head>
<body></body>
</html>
