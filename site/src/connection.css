.alert { margin: 0; border-radius: 0 }
.empty { margin: 1rem }
