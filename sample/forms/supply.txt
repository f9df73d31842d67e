SUPPLY AGREEMENT

The Supplier shall deliver the Goods to the Buyer's premises within thirty days
of each order, and shall bear all risk of loss until the Buyer has signed for
them.

The Buyer shall pay a fee of $12,000 for each quarter, within sixty days of
receiving a correct invoice from the Supplier.

Each party shall keep the other's information in confidence, and shall use it
only to perform this Agreement.

The Supplier warrants that the Goods will match their description and be free
from defects for twelve months after delivery, and shall repair or replace any
that are not, at its own cost and without undue delay.

Either party may end this Agreement on thirty days' written notice, or at once
if the other commits a material breach and fails to remedy it within twenty days
of being asked to.

Neither party is liable for a delay that is caused by events beyond its
reasonable control, provided that it tells the other promptly and does what it
reasonably can to resume.

This Agreement is governed by the laws of the State of New York, whose courts
alone may hear any dispute that arises from it.
