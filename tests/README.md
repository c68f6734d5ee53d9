# Which test checks what
`stet test` runs every .tests file, and `stet test --scripts` also runs the scripts in test/. A
.tests file in codec/ checks the module beside it. Those here go through the package's calls, and
helpers.stet has what they share with the programs.

| File | What it checks |
|-|-|
| reading.tests | Whole files come back, with a Reader's offset and `max_samples`. |
| undoing.tests | Undoing and redoing leave no trace. |
| hatching.tests | The right strokes borrow. |
| pauses.tests | Repeats and pauses are cheap. |
| whole_steps.tests, stretches.tests | Scaled numbers are found, or fitted, and come back. |
| sections.tests | A drawing reads in order across the coder's fresh starts. |
| versions.tests | Saved drawings keep their bytes and costs. |
| plain.tests | A plain coder, which shares no code with the package, writes and reads the same bytes. |
| cuts.tests | A file that's cut short keeps its whole strokes. |
| flips.tests | A flipped bit is reported as damage. |
| zeros.tests | A save that ends in zeros is told from damage. |
| damage.tests | Records that are out of place or made up are refused, or spoil nothing later. |

The programs in programs/ do what needs an optimized build, another target or another project.

| Script | Program | What it checks |
|-|-|-|
| test/damaged_files.sh | accidents | Each kind of accident in README.md's table is caught. |
| | garbled_bytes | Random bytes cause no panic, and spoil no earlier stroke. |
| | garbled_sections | Unpacking ahead doesn't change which damage is reported. |
| | version_1_misreads | Version 1 misses no more damage than README.md says. |
| test/large_drawings.sh | full_size | The largest drawings and strokes keep their bytes. |
| | memory | A History and a Reader stay within their memory. |
| | scaled | Scaled drawings have the sizes in README.md. |
| test/sessions.sh | sessions | Long random sessions agree with a plain list of strokes. |
| test/lifts.sh | lifts | No lift of the pen takes 4 ms. |
| test/processors.sh | exchange | Every processor writes the same bytes. |
| test/running.sh | every_call | `stet run` can run each call, and README.md's example. |
| slow/release.sh | every_call, relying | A project that adds the package can be released. |

The first three scripts use programs/run.sh, which can also run one program by itself.
