module commuter

go 1.24
