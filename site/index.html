<!doctype html>
<html lang="en">
<head>
  <meta charset="utf-8">
  <meta name="viewport" content="width=device-width, initial-scale=1">
  <title>The Long Way Down</title>
  <meta name="description" content="Roll an orange through snow, mud and sand, from a mountaintop to a picnic by the sea.">
  <link rel="icon" href="/orange.svg">
  %SCRIPTS%
  %STYLES%
</head>
<body></body>
</html>
