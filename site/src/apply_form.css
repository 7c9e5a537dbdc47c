form .alert { margin: 0 }
