web(ads(cart(db!)) cart(db))
app(ads(rank(cart(db!))) pay(db))
app(ads(ads(db!)) cart(db))
web(ads(cache) cart(db db))
web(ads(db) pay(db!))
cron(db! db! db! db!)
app(cart(db) pay(db))
web(cart(db(db)))
db
