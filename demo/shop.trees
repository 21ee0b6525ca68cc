web(auth cart(db db) pay(bank))
web(auth cart(cache db!) search(db))
app(auth! cart(db!))
web(cart(db db db) pay!(bank!))
web(auth cart(db! db))
app(cart(db db!) pay(bank))
cron(cart(db!) mail)
web(auth cart(db db! db))
app(auth cart(db) search(cache db))
cart(db)
