<!doctype html>
<html lang="en">
<head>
  <meta charset="utf-8">
  <meta name="viewport" content="width=device-width, initial-scale=1">
  <title>Over Your Own Tail</title>
  <meta name="description" content="Race a long train up a gorge, by looping over your rival and over yourself.">
  %SCRIPTS%
  %STYLES%
</head>
<body></body>
</html>
