<!doctype html>
<html lang="en">
<head>
  <meta charset="utf-8">
  <meta name="viewport" content="width=device-width, initial-scale=1">
  <title>Mismatched Histograms Combined</title>
  <meta name="description" content="Merges response time histograms with different bucket edges, and reports the range in which each percentile must lie.">
  <link rel="icon" href="/icon.svg">
  %SCRIPTS%
  %STYLES%
</head>
<body></body>
</html>
