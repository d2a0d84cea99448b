<!doctype html>
<html lang="en">
<head>
  <meta charset="utf-8">
  <meta name="viewport" content="width=device-width, initial-scale=1">
  <title>The Living Rind</title>
  <meta name="description" content="Turn, wash and brush a shelf of cheeses whose six faces each grow a changing landscape of yeasts, molds and tiny grazing mites.">
  <link rel="icon" href="icon.svg">
  %SCRIPTS%
  %STYLES%
</head>
<body></body>
</html>
