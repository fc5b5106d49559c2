<!doctype html>
<html lang="en">
<head>
  <meta charset="utf-8">
  <meta name="viewport" content="width=device-width, initial-scale=1">
  <meta name="description" content="Stop and start a child in a moon costume, so that every parent in the hall gets an eclipse from their own seat.">
  <title>Eclipse at the School Play</title>
  %SCRIPTS%
  %STYLES%
</head>
<body></body>
</html>
