<!doctype html>
<html lang="en">
<head>
  <meta charset="utf-8">
  <meta name="viewport" content="width=device-width, initial-scale=1">
  <meta name="description" content="A kanji handwriting drill that marks stroke order, direction and shape separately.">
  <link rel="icon" href="/icon.svg">
  <title>Kanji Stroke by Stroke</title>
  %SCRIPTS%
  %STYLES%
</head>
<body></body>
</html>
