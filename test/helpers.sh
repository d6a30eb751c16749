# What the scripts share. With no #! line, this isn't run as a test itself.

# Takes a sample's folder and a number, and waits until the sample has had that many commits.
wait_for_commit() {
  for _ in $(seq 6000); do
    # The sample file begins with the number of its last commit.
    if [ "$(od -An -tu8 -N8 "$1/sample.pages")" -ge "$2" ]; then return; fi
    sleep 0.01
  done
  echo "$1 never got to commit $2"
  exit 1
}
