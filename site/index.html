<!doctype html>
<html lang="en">
<head>
  <meta charset="utf-8">
  <meta name="viewport" content="width=device-width, initial-scale=1">
  <title>The Albatross Reunion</title>
  <meta name="description" content="A logic puzzle: pair the birds of a nesting colony so that nobody would elope.">
  %SCRIPTS%
  %STYLES%
</head>
<body></body>
</html>
