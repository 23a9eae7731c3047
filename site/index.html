<!doctype html>
<html lang="en">
<head>
  <meta charset="utf-8">
  <meta name="viewport" content="width=device-width, initial-scale=1">
  <title>Egg Across the Canyon</title>
  <meta name="description" content="Bounce a dozen eggs across a canyon, on trampolines that share their ropes.">
  %SCRIPTS%
  %STYLES%
</head>
<body></body>
</html>
