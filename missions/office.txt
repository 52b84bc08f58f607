# Ten minutes in the office. Three of these windows can't be met. Can you mend the plan?
run      for=10m
lamp     at=180 watts=1
battery  joules=120 charge=60 reserve=25
craft    heading=0 spin=60 drift=0.5

target bookshelf  at=40   from=0     to=1m    exposure=2s
target door       at=100  from=1m    to=1m10s exposure=2s  every=3m
target clock      at=280  from=1m    to=1m10s exposure=2s
target poster     at=200  from=1m30s to=4m    exposure=20s
target plant      at=150  from=2m    to=3m    exposure=30s
target keyhole    at=220  from=5m    to=6m    exposure=10s tolerance=0.05
target window     at=300  from=6m    to=9m    exposure=30s
target cat        at=250  from=6m20s to=6m25s exposure=0.5s
