The lease on the warehouse ends in June.
