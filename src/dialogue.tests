test parse_reply {
  " commit\r"                  => :close(:committed)
  "drop"                       => :close(:dropped)
  "  amend \t more  salt.csv " => :amend("more  salt.csv")
  "amend\tcommit"              => :amend("commit")
  "amend "                     => none
  "amended.csv"                => none
  "drop 1"                     => none
}
