The budget is 64 bytes, and the minimum age is 10 ticks.
A burst of six frees exceeds the budget, but they're all too young:
  allocated granule 6, with 96 bytes held
A dangling pointer is used, and freed again:
  caught: use of granule 0, which is in quarantine
    first freed at line 148 on tick 100
  caught: double free of granule 0
    first freed at line 148 on tick 100
Ten ticks later, the oldest are released until the budget is met:
  granule 0 is released
  granule 1 is released
  allocated granule 1, with 64 bytes held
The budget drops to 16 bytes:
  granule 2 is released
  granule 3 is released
  granule 4 is released
  allocated granule 4, with 16 bytes held
The dangling pointer is tried again, after its release:
  caught: use of granule 0, which is retagged
    first freed at line 148 on tick 100, and released on tick 110
  caught: free of granule 0 with a stale tag
    first freed at line 148 on tick 100, and released on tick 110
A granule is reused and freed again, and each of its pointers is traced to its own free:
  caught: use of granule 3, which is in quarantine
    first freed at line 148 on tick 100, and released on tick 110
  caught: use of granule 3, which is in quarantine
    first freed at line 169 on tick 110
