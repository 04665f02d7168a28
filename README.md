# recap
A Stet package that fills a record of your own from the shorthand of a fixture recap.
