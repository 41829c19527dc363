// A test that says `with saving` gets an empty disk of its own.
import system { FakeDisk }

with Fs, Disk, FileInfo, FileControl = FakeDisk.new()
