# Writes the large programs that the other scripts share. It isn't a test itself.

# Writes the lines $2 once for each number below $1. In them, @ is that number and @next is the one
# after. A ? is one of the words in $3, which take turns.
numbered() {
  awk -v count="$1" -v lines="$2" -v words="${3-}" 'BEGIN {
    word_count = split(words, word)
    for (i = 0; i < count; i++) {
      text = lines
      gsub(/@next/, i + 1, text)
      gsub(/@/, i, text)
      if (word_count > 0) gsub(/\?/, word[i % word_count + 1], text)
      print text
    }
  }'
}

# Writes $1 diamonds in a row, and then the label of a last block, for the caller to finish. $2 is
# the lines before each branch, $3 those on its left road and $4 those where it joins. They're
# numbered as above, with the words in $5.
diamonds() {
  numbered "$1" "top@:\n$2\nif c goto left@ else join@\n\
left@:\n$3\ngoto join@\n\
join@:\n$4\ngoto top@next" "${5-}"
  echo "top$1:"
}

# Writes 10,000 while loops in a row that each go round n times, and then the label of a last block.
# $1 is the lines before each loop, $2 the variable that holds its test and $3 its body. They're
# numbered as above, with the words in $4.
while_loops() {
  numbered 10000 "top@:\ni = 0\n$1\ngoto head@\n\
head@:\n$2 = i < n\nif $2 goto body@ else top@next\n\
body@:\n$3\ni = i + 1\ngoto head@" "${4-}"
  echo "top10000:"
}
