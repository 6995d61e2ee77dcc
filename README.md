# Weighbridge Ticket Desk

A full-screen terminal form for the scale operator at a waste transfer station.
