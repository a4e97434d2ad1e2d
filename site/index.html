<!doctype html>
<html lang="en">
<head>
  <meta charset="utf-8">
  <meta name="viewport" content="width=device-width, initial-scale=1">
  <link rel="icon" href="/icon.svg">
  <title>Light Register</title>
  %SCRIPTS%
  %STYLES%
</head>
<body></body>
</html>
