<!doctype html>
<html lang="en">
<head>
  <meta charset="utf-8">
  <meta name="viewport" content="width=device-width, initial-scale=1">
  <title>Ordsveis: Norwegian compound word mender</title>
  <meta name="description" content="Finds Norwegian technical words that were wrongly written apart, joins them and explains long compounds piece by piece.">
  <link rel="icon" href="/icon.svg">
  %SCRIPTS%
  %STYLES%
</head>
<body></body>
</html>
