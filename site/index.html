<!doctype html>
<html lang="en">
<head>
  <meta charset="utf-8">
  <meta name="viewport" content="width=device-width, initial-scale=1">
  <meta name="description" content="Time stops just before the dice land. You have a few steps to tip them.">
  <link rel="icon" href="/icon.svg">
  <title>Dice in a Frozen Second</title>
  %SCRIPTS%
  %STYLES%
</head>
<body></body>
</html>
