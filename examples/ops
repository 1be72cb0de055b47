MAILTO=ops@example.com

# duration: 1h
30 1 * * * /usr/local/bin/backup --full

# duration: 10m
30 2 * * * /usr/sbin/logrotate /etc/logrotate.conf
