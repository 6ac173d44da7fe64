<!doctype html>
<html lang="en">
<head>
  <meta charset="utf-8">
  <meta name="viewport" content="width=device-width, initial-scale=1">
  <title>Lightning in the Ash</title>
  <meta name="description" content="Blow layers of volcanic ash sideways to steer chains of lightning.">
  <meta name="theme-color" content="#070a1c">
  <link rel="icon" href="/icon.svg">
  %SCRIPTS%
  %STYLES%
</head>
<body></body>
</html>
