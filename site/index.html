<!doctype html>
<html lang="en">
<head>
  <meta charset="utf-8">
  <meta name="viewport" content="width=device-width, initial-scale=1">
  <title>A Century in Clamshells</title>
  <meta name="description" content="Slide and flip slices of giant clam shells until they tell the history of a reef.">
  %SCRIPTS%
  %STYLES%
</head>
<body></body>
</html>
