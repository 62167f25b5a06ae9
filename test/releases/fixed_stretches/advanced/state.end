
291234237 9264 9 3 7586

