.alert { max-width: none; margin: 0 }
