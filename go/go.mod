module landshare

go 1.22
