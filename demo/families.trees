web(ads-v1(db) cart(db))
web(ads-v2(cart(db!)) cart(db))
app(ads-v2(ads-v1(db!)) pay(db))
app(ads(db!) leads-v1(db))
web(Ads-v2(db) pay(db!))
cron(ads-v1(cache) db)
app(ads-v2(db db!))
ads-v1
