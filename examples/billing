# On the 1st of the month, and on every Sunday as well.
0 3 1 * 0 /opt/billing/send-invoices
