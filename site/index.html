<!doctype html>
<html lang="en">
<head>
  <meta charset="utf-8">
  <meta name="viewport" content="width=device-width, initial-scale=1">
  <title>Four Hungry Beaks</title>
  <meta name="description" content="A daily word game. Share the robin’s letters among four chicks, and fledge them all by nightfall.">
  <meta name="theme-color" content="#1f3d2b">
  %SCRIPTS%
  %STYLES%
</head>
<body></body>
</html>
