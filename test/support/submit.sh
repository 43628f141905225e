# Submits the job $JOB to service.sh, prints what it announces, and exits with its reply.
[ -p go ] && mkfifo out-$JOB || exit 1
exec 5<> out-$JOB
echo $JOB > go
while read line <&5; do
  case $line in completed) exit 0 ;; failed) exit 1 ;; *) echo "$line" ;; esac
done
