# A customer changes her phone number while a support agent edits her address.
2027-01-06T09:00:00.120Z support read customers/42 phone=555-0100 city=Leeds
2027-01-06T09:00:01.300Z billing write invoices/7 status=sending
2027-01-06T09:00:02.050Z web read customers/42 phone=555-0100 city=Leeds
2027-01-06T09:00:02.080Z web write customers/42 phone=555-0199 city=Leeds
2027-01-06T09:00:02.085Z web savepoint coupon
2027-01-06T09:00:02.090Z web write coupons/9 used=yes
2027-01-06T09:00:02.095Z web rollback to coupon
2027-01-06T09:00:02.100Z web commit
2027-01-06T09:00:09.700Z support write customers/42 phone=555-0100 city=York
2027-01-06T09:00:09.720Z support commit
2027-01-06T09:04:31.300Z web read customers/42 phone=555-0100 city=York
2027-01-06T09:04:31.310Z web disconnect
