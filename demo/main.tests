import system { FakeEnv, FakeLog, FakeStdout }

test "the demo packs and restores a collection" {
  haplotypes = each("0", "300")
  env = FakeEnv { arguments: ["--haplotypes", haplotypes, "--sites", "20"], trusts_arguments: true }
  var stdout = FakeStdout.new()
  code = with Env = env, Console = edit stdout, Log = FakeLog.new() { main() }
  expect code == 0
  expect stdout.out.contains("{haplotypes} haplotypes, 20 sites")
  expect stdout.out.ends_with("with every allele in its original row\n")
}
