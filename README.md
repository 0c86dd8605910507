# Meet Entry and Seeding

An HTTP service that runs a swim meet, from entries and heat seeding through finals, certified
results and team scores.
