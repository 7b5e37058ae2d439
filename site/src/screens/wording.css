.words { margin: 0; font-size: 1.1em; white-space: pre-line }
