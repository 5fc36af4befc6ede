# The helpers of release.sh and samples.sh, which build things as README.md says to. Each of those sets `out` to
# a folder of its own. That stands in for README.md's out/, which may hold a real release.

# Prints README.md's block in one language. If there's none, it fails.
readme_block() {
  sed -n "/^\`\`\`$1\$/,/^\`\`\`\$/p" README.md | grep -v '^```'
}

# Runs README.md's commands, which make a release and then compile and run its example.
run_readme_commands() {
  rm -rf $out
  mkdir -p $out
  readme_block c > $out/example.c
  readme_block sh | sed -E "s#(^| )out#\\1$out#g; s# example.c# $out/example.c#" > $out/commands.sh
  sh -e $out/commands.sh > $out/commands.txt
}

# Compiles a C file by README.md's command. It takes the file, the output's name and any more flags.
compile() {
  file=$1 name=$2
  shift 2
  command=$(grep '^cc ' $out/commands.sh)
  echo "$command" | sed "s#$out/example.c#-Wall -Wextra -Werror $* $file#; s#/example\$#/$name#" | sh -e
}
