run for=2m
lamp at=180
target door at=90 from=10s to=30s exposure=2s
target cat at=0 from=1m to=1m5s exposure=2s
target clock at=200 from=1m to=1m8s exposure=2s
