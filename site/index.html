<!doctype html>
<html lang="en">
<head>
  <meta charset="utf-8">
  <meta name="viewport" content="width=device-width, initial-scale=1">
  <title>Merchants of the Tablecloth</title>
  <meta name="description" content="Trade crumbs, salt and soup with a fleet of tiny airships, during one dinner.">
  <link rel="icon" href="/icon.svg">
  %SCRIPTS%
  %STYLES%
</head>
<body></body>
</html>
