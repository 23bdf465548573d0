// The option --history.

import server/scenarios { CommandResult, run_command, write_file }
import ../main { lab_warning, outside_warning, with_tool }

test "--history prints one result's progress" with scenarios {
  with_tool(() => {
    expected = """
      step,job,time,kept_seconds
      0,pretrain,2027-01-04T08:15:00.000Z,0
      1000,pretrain,2027-01-04T10:15:00.000Z,57600
      2000,pretrain,2027-01-04T12:15:00.000Z,115200
      3000,pretrain#2,2027-01-04T18:30:00.000Z,172800
      4000,pretrain#2,2027-01-04T20:30:00.000Z,230400
      4300,tune,2027-01-04T23:00:00.000Z,244800
      4600,tune-again,2027-01-05T08:15:00.000Z,259200
      """
    expect run_command("--history tuned-model lab.csv")
      == CommandResult { stdout: "{expected}\n", stderr: lab_warning("lab.csv") }
    expect run_command("--history other lab.csv") == CommandResult {
      exit_code: 2,
      stderr: "{lab_warning("lab.csv")}hours-lost: no result is named other\n",
    }
  })
}

test "--history begins when the first weights were saved, even if their job then hung"
    with scenarios {
  with_tool(() => {
    log = """
      time,job,event,step,name,devices
      2027-01-04T00:00:00Z,base,start,,,
      2027-01-04T00:01:00Z,base,saved,0,init.pt,
      2027-01-04T00:02:00Z,train,start,,,
      2027-01-04T00:03:00Z,train,load,,init.pt,
      2027-01-04T01:03:00Z,train,step,100,,
      2027-01-04T02:03:00Z,train,result,200,model,
      2027-01-04T02:03:00Z,train,end,,,
      2027-01-04T05:00:00Z,base,kill,0,,
      """
    expected = """
      step,job,time,kept_seconds
      0,base,2027-01-04T00:01:00.000Z,0
      100,train,2027-01-04T01:03:00.000Z,3600
      200,train,2027-01-04T02:03:00.000Z,7200
      """
    write_file("log.csv", log)
    expect run_command("--history model log.csv") == CommandResult { stdout: "{expected}\n" }
  })
}

test "--history can begin with a checkpoint from outside that's loaded in two parts"
    with scenarios {
  with_tool(() => {
    log = """
      time,job,event,step,name,devices
      2027-01-04T00:00:00Z,a#1,start,,,2
      2027-01-04T00:30:00Z,a#1,load,1000,weights.pt,
      2027-01-04T01:00:00Z,a#1,load,1000,optimizer.pt,
      2027-01-04T05:00:00Z,a#1,step,1400,,
      2027-01-04T05:00:00Z,a#1,saved,1300,last.pt,
      2027-01-04T06:00:00Z,a#1,kill,,,
      2027-01-04T07:00:00Z,a#1,start,,,
      2027-01-04T07:30:00Z,a#1,load,,last.pt,
      2027-01-04T08:00:00Z,a#1,step,1300,,
      2027-01-04T09:00:00Z,a#1,step,1400,,
      2027-01-04T10:00:00Z,a#1,result,1500,model,
      2027-01-04T10:00:00Z,a#1,end,,,
      """
    expected = """
      step,job,time,kept_seconds
      1000,a#1#1,2027-01-04T01:00:00.000Z,0
      1300,a#1#1,2027-01-04T04:00:00.000Z,21600
      1400,a#1#2,2027-01-04T09:00:00.000Z,25200
      1500,a#1#2,2027-01-04T10:00:00.000Z,28800
      """
    write_file("log.csv", log)
    expect run_command("--history model log.csv") == CommandResult {
      stdout: "{expected}\n",
      stderr: outside_warning("log.csv:3", "weights.pt")
        + outside_warning("log.csv:4", "optimizer.pt"),
    }
  })
}
