import ./grouping { Grouper }

// Checks that a trace is one record, apart from an ordinary line or another trace beside it.
fn expect_whole(trace: Str) {
  var grouper = Grouper()
  records = grouper.push("before\n{trace}{trace}after\n") + grouper.finish()
  expect records.map(record => record.utf8_lossy()) == ["before\n", trace, trace, "after\n"]
}

// These are from Go 1.26, Node 22, Java 17 and Python 3.11, with fewer frames and shorter paths.
const samples: [Str] = [
  """
    panic: x

    goroutine 1 [running]:
    main.f(0x0?)
    \t/shop/a.go:2 +0x30
    ...102 frames elided...
    main.f(...)
    \t/shop/a.go:2
    exit status 2
    """,
  """
    SIGQUIT: quit
    PC=0x40816e m=0 sigcode=0

    goroutine 1 gp=0x25af0f241e0 m=0 mp=0x547f80 [running]:
    main.main()
    \t/shop/c.go:3 +0x25

    rax    0x0
    rflags 0x216
    """,
  """
    AssertionError [ERR_ASSERTION]: Expected values to be strictly equal:

    1 !== 2

        at Object.<anonymous> (/shop/a.js:1:19)
        at node:internal/main/run_main_module:36:49 \{
      code: 'ERR_ASSERTION',
      diff: 'simple'
    }
    """,
  """
    Exception in thread "main" java.lang.RuntimeException: a
    \tat A.main(A.java:1)
    \tSuppressed: java.lang.Error: s
    t
    \t\tat A.main(A.java:1)
    """,
  "  File \"/shop/b.py\", line 1\n    x = (\n        ^\nSyntaxError: '(' was never closed",
  """
    ValueError: b

    The above exception was the direct cause of the following exception:

    Traceback (most recent call last):
      File "/shop/a.py", line 1, in <module>
        raise KeyError("a") from ValueError("b")
    KeyError: 'a'
    """,
  """
      + Exception Group Traceback (most recent call last):
      |   File "/shop/d.py", line 1, in <module>
      | ExceptionGroup: g (1 sub-exception)
      +-+---------------- 1 ----------------
        | ValueError: 1
        +------------------------------------

    During handling of the above exception, another exception occurred:

    Traceback (most recent call last):
      File "/shop/d.py", line 2, in <module>
    KeyError: 2
    """,
]

test "the traces that real programs print stay whole" {
  expect_whole("{samples[each(0..samples.size)]}\n")
}
