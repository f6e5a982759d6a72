<!doctype html>
<html lang="en">
<head>
  <meta charset="utf-8">
  <meta name="viewport" content="width=device-width, initial-scale=1">
  <title>The Matriarch's Double Meanings</title>
  <meta name="description" content="Lead an elephant herd to the river by finding words with two meanings.">
  %SCRIPTS%
  %STYLES%
</head>
<body></body>
</html>
