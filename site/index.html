<!doctype html>
<html lang="en">
<head>
  <meta charset="utf-8">
  <meta name="viewport" content="width=device-width, initial-scale=1">
  <title>Message Bit Layout Writer</title>
  <meta name="description" content="Type a message's fields and their widths, and get the bit diagram for its interface document.">
  <link rel="icon" href="logo.svg">
  %SCRIPTS%
  %STYLES%
</head>
<body></body>
</html>
