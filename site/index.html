<!doctype html>
<html lang="en">
<head>
  <meta charset="utf-8">
  <meta name="viewport" content="width=device-width, initial-scale=1">
  <title>How Far I Could Go</title>
  <meta name="description" content="Sketch the streets you grew up on, and see whose childhood world was larger: yours or your child’s.">
  %SCRIPTS%
  %STYLES%
</head>
<body></body>
</html>
