module feedsplit

go 1.24
