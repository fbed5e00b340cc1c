application/epub+zip