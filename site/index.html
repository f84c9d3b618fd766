<!doctype html>
<html lang="en">
<head>
  <meta charset="utf-8">
  <meta name="viewport" content="width=device-width, initial-scale=1">
  <meta name="description" content="Water a pocket planet and shade it with rings, so that its nomads can follow spring all the way round.">
  <meta name="theme-color" content="#0a0d20">
  <link rel="icon" href="/icon.svg">
  <title>A Small Ringed World</title>
  %SCRIPTS%
  %STYLES%
</head>
<body></body>
</html>
