<!doctype html>
<html lang="en-GB">
<head>
  <meta charset="utf-8">
  <meta name="viewport" content="width=device-width, initial-scale=1">
  <meta name="description" content="An interview for doctors considering an island post. It tries your household's commitments against the ferry, the rota and the winter.">
  <link rel="icon" href="/icon.svg">
  <title>Could We Live There</title>
  %SCRIPTS%
  %STYLES%
</head>
<body></body>
</html>
