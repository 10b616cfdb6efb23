WyJab8OrJ3MgYmFuZCIsW1siUGlhbm8iLHsiZWxsIjpbMzAsMjQsMTFdfSxmYWxzZSxbMV0sWy0xMjAsNTAsMF0sWy00MDAsLTQ2MCwwXV0sWyJCYXNzIGRydW0iLHsiZHJ1bSI6MjB9LHRydWUsW10sWzIyMCwtMTI2LDBdLFs1MDAsLTUwMCwwXV0sWyJTbmFyZSIseyJkcnVtIjoxMn0sdHJ1ZSxbXSxbMzAwLDE4NCwwXSxbNTgwLDU4MCwwXV0sWyJUb20tdG9tIix7ImRydW0iOjEwfSx0cnVlLFtdLFstMTgsLTMxMCwwXSxbLTYwMCw2MDAsMF1dLFsiQW1wbGlmaWVyIix7ImNyYXRlIjpbMTQsMTFdfSxmYWxzZSxbMCwyXSxbLTkwLC03MCwxOF0sWzMwMCw1MCw1XV0sWyJHdWl0YXIiLHsicGxhbmsiOlsyOCw2XX0sZmFsc2UsW10sWy0zNiwzNTAsMTJdLFstMTAwLDQwMCwyM11dXV0
