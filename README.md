# Hours Lost to Restarts

Stitches interrupted research jobs into lineages through their checkpoints, and shows which computing hours survived into a result.
