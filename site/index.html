<!doctype html>
<html lang="en">
<head>
  <meta charset="utf-8">
  <meta name="viewport" content="width=device-width, initial-scale=1">
  <title>Turning to Dogs by Evening</title>
  <meta name="description" content="It is raining cats and dogs. Keep a needle on the changing mix, and see how you do against a statistical forecaster.">
  <link rel="icon" href="/icon.svg">
  %SCRIPTS%
  %STYLES%
</head>
<body></body>
</html>
