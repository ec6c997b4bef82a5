<!doctype html>
<html lang="en" class="dark">
<head>
  <meta charset="utf-8">
  <meta name="viewport" content="width=device-width, initial-scale=1">
  <title>Crane Cycle Strip</title>
  <meta name="description" content="A quay crane’s shift, cut into container moves to show where a ship’s loading time went.">
  %SCRIPTS%
  %STYLES%
</head>
<body></body>
</html>
