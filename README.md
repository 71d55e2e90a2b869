# Product Page Grouper
A full-screen terminal program for gathering a supplier's stock items into product pages.
