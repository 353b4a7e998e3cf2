<!doctype html>
<html lang="en">
<head>
  <meta charset="utf-8">
  <meta name="viewport" content="width=device-width, initial-scale=1">
  <title>Half Section: pottery drawings from measurements</title>
  %SCRIPTS%
  %STYLES%
</head>
<body></body>
</html>
