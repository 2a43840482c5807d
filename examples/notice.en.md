# Home Energy Rebate: 2027–28

## 1. Funding

The program has $1.2 billion over three years, and should reach 1.5 million homes.
It covers two-thirds of the cost, up to $5,000.50 a home.

## 2. Deadlines

Apply from March 3 to April 16, 2027. The portal closes at 5:30 p.m. (Eastern time).
We reply within thirty (30) business days. Inspections begin on 05/06/2027.

## 3. Repayment

Interest of 2.5% applies after two weeks. A late payment costs $25.
Call 1-800-555-0199 from 9 a.m. to 5 p.m.
