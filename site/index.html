<!doctype html>
<html lang="en">
<head>
  <meta charset="utf-8">
  <meta name="viewport" content="width=device-width, initial-scale=1">
  <title>A Nest in Warm Ash</title>
  <meta name="description" content="Probe volcanic ash with a beak, tell buried heat from the daily sun, and find a safe depth for an egg.">
  <link rel="icon" href="/egg.svg" type="image/svg+xml">
  %SCRIPTS%
  %STYLES%
</head>
<body></body>
</html>
