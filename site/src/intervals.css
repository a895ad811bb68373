.criteria { margin: 0 0 8px }
