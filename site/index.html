<!doctype html>
<html lang="en">
<head>
  <meta charset="utf-8">
  <meta name="viewport" content="width=device-width, initial-scale=1">
  <title>Pulling the Plug Midwrite</title>
  <meta name="description" content="Step through a payment terminal's journaled writes, cut the power anywhere, and watch it recover.">
  %SCRIPTS%
  %STYLES%
</head>
<body></body>
</html>
