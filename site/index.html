<!doctype html>
<html lang="en">
<head>
  <meta charset="utf-8">
  <meta name="viewport" content="width=device-width, initial-scale=1">
  <title>Variable Star Night Report</title>
  <meta name="description" content="Turns a night's comparisons of variable stars into magnitudes, checks them, and writes the report.">
  <meta name="theme-color" content="#0a0f1e">
  <link rel="icon" href="./star.svg">
  %SCRIPTS%
  %STYLES%
</head>
<body></body>
</html>
