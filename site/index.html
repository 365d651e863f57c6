<!doctype html>
<html lang="en">
<head>
  <meta charset="utf-8">
  <meta name="viewport" content="width=device-width, initial-scale=1">
  <title>Book Group Guide Maker</title>
  <link rel="icon" href="/ribbon.svg">
  %SCRIPTS%
  %STYLES%
</head>
<body></body>
</html>
