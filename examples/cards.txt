@ 01010101 AA For Nana
Dear Nana, here's a card to read,
With love for every day you need.

@ 010101/01010 AAXX First draft
A birthday card we sent,
With love, the present.
Happy birthday to you,
Dear Snugglebunny!
